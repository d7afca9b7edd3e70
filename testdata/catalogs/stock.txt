# stock pockets
101 rectangle 500 300
102 rectangle 1000 300
103 rectangle 1500 400
104 rectangle 2000 400
105 rectangle 2500 500
106 rectangle 2200 700
107 rectangle 3000 600
108 rectangle 3500 1300
109 rectangle 1000 1000
110 rectangle 2500 2200
201 circle 250
202 circle 320
203 circle 400
204 circle 600
205 circle 900
