barcode,carton,finish,container
V01,HUE-HEAD,oak,CONT-1
V02,HUE-HEAD,oak,CONT-1
V03,RAILS,oak,CONT-1
V04,RAILS,oak,CONT-1
V05,HUE-HEAD,walnut,CONT-1
V06,RAILS,walnut,CONT-1
V07,HARDWARE,,CONT-1
V08,HARDWARE,,CONT-1
V09,SAPA-BODY,walnut,CONT-2
V10,SAPA-BODY,walnut,CONT-2
V11,SAPA-DOORS,walnut,CONT-2
V12,SAPA-DOORS,walnut,CONT-2
V13,HARDWARE,,CONT-2
V14,HARDWARE,,CONT-2
V15,HARDWARE,,CONT-2
V16,HARDWARE,,CONT-2
