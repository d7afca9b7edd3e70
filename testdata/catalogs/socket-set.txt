105 rectangle 2500 500
201 circle 250
202 circle 320
203 circle 400
204 circle 600
205 circle 900
