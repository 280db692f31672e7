# A storm takes out the shops one after another.
shops north mill quay hill east

09:00 add north 12 m of linen
09:01 add mill 30 m of denim
09:02 cancel quay mill-1
09:03 off mill quay
09:04 close north
09:05 split east
09:06 add east 8 m of tweed
09:07 cut hill
09:08 join
09:10 on mill quay
09:11 cancel east north-1
09:12 cut hill
