name,length,width
pliers,1000,400
screwdriver,2100,300
tape measure,400,300
hacksaw,4200,1300
