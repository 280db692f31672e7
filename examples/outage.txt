shops north mill quay
09:00 add north 12 m of linen
09:01 off quay
09:02 add mill 30 m of denim
09:03 close north
09:10 on quay
09:11 cut mill
