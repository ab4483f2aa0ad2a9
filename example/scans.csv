time,barcode,container,action
2027-01-07 08:00:00,V01,CONT-1,load
2027-01-07 08:03:00,V02,CONT-1,load
2027-01-07 08:06:00,V03,CONT-1,load
2027-01-07 08:09:00,V03,CONT-1,load
2027-01-07 08:12:00,V04,CONT-1,load
2027-01-07 08:15:00,V05,CONT-1,load
2027-01-07 08:18:00,V07,CONT-1,load
2027-01-07 08:21:00,V08,CONT-1,load
2027-01-07 08:24:00,V12,CONT-1,load
2027-01-07 08:27:00,V09,CONT-2,load
2027-01-07 08:30:00,V10,CONT-2,load
2027-01-07 08:33:00,V11,CONT-2,load
2027-01-07 08:36:00,V13,CONT-1,load
2027-01-07 08:39:00,V13,CONT-2,load
2027-01-07 08:42:00,V14,CONT-2,load
2027-01-07 08:45:00,V15,CONT-2,load
2027-01-07 08:48:00,V16,CONT-2,load
2027-01-07 08:51:00,V16,CONT-2,unload
2027-01-07 08:54:00,X99,CONT-2,load
