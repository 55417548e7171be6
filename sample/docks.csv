dock,x_mm,y_mm,heading_deg
Charger,1200,800,180
Conveyor,18400,2600,0
Pack-1,9000,14200,90
Pack-2,12500,900,307.5
Cold-store,2500,16000,135
