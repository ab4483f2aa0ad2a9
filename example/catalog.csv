model,carton,quantity,has_finish
Hue bed,HUE-HEAD,1,yes
Hue bed,RAILS,1,yes
Hue bed,HARDWARE,1,no
Sapa wardrobe,SAPA-BODY,1,yes
Sapa wardrobe,SAPA-DOORS,1,yes
Sapa wardrobe,HARDWARE,2,no
