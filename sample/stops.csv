robot,dock,x_mm,y_mm,heading_deg
R1,Charger,1202.2,800.2,180.20
R1,Charger,1200.9,801.7,179.99
R1,Charger,1199.1,798.6,179.76
R1,Charger,1202.3,799.9,180.09
R1,Charger,1197.2,798.2,179.98
R1,Charger,1200.5,797.3,179.94
R1,Charger,1201.4,801.6,180.02
R1,Charger,1199.7,800.3,179.99
R1,Conveyor,18400.5,2593.4,0.22
R1,Conveyor,18400.4,2590.6,0.14
R1,Conveyor,18397.4,2591.6,359.71
R1,Conveyor,18400.0,2591.6,0.04
R1,Conveyor,18405.9,2594.1,0.17
R1,Conveyor,18397.6,2591.5,0.13
R1,Conveyor,18399.8,2592.9,0.02
R1,Conveyor,18398.2,2592.6,359.84
R1,Pack-1,8999.6,14203.4,90.14
R1,Pack-1,8999.0,14200.0,89.88
R1,Pack-1,8999.6,14201.8,90.25
R1,Pack-1,8999.5,14201.1,89.84
R1,Pack-1,8999.1,14201.4,90.33
R1,Pack-1,8999.6,14199.3,90.10
R1,Pack-1,8999.6,14200.5,90.04
R1,Pack-1,9001.4,14198.9,89.92
R1,Pack-2,12502.2,900.3,307.70
R1,Pack-2,12502.3,899.3,307.64
R1,Pack-2,12500.9,900.3,307.85
R1,Pack-2,12498.9,899.9,307.89
R1,Pack-2,12501.2,900.4,307.67
R1,Pack-2,12500.4,902.9,307.86
R1,Pack-2,12500.9,900.3,307.53
R1,Pack-2,12498.6,900.9,307.57
R2,Charger,1188.5,798.7,180.01
R2,Charger,1188.1,800.2,180.16
R2,Charger,1188.5,799.8,179.64
R2,Charger,1192.1,800.2,180.11
R2,Charger,1187.7,800.3,180.00
R2,Charger,1189.3,799.8,179.53
R2,Charger,1189.0,797.1,180.20
R2,Charger,1192.2,800.9,180.04
R2,Conveyor,18414.0,2594.4,0.02
R2,Conveyor,18412.3,2593.2,0.37
R2,Conveyor,18408.3,2591.6,0.14
R2,Conveyor,18412.1,2593.9,0.06
R2,Conveyor,18406.2,2590.8,359.88
R2,Conveyor,18408.5,2592.9,359.93
R2,Conveyor,18410.9,2593.0,359.93
R2,Conveyor,18409.7,2593.0,0.17
R2,Pack-1,9000.5,14208.6,89.73
R2,Pack-1,8997.6,14212.4,89.96
R2,Pack-1,9001.6,14208.6,90.03
R2,Pack-1,8997.5,14209.9,90.05
R2,Pack-1,9003.1,14208.1,90.28
R2,Pack-1,9001.7,14209.8,90.04
R2,Pack-1,8997.0,14206.6,90.22
R2,Pack-1,8999.9,14210.5,89.57
R2,Pack-2,12504.2,891.6,307.62
R2,Pack-2,12501.8,894.3,307.74
R2,Pack-2,12507.2,889.8,307.19
R2,Pack-2,12507.8,892.0,307.30
R2,Pack-2,12504.1,892.8,307.26
R2,Pack-2,12505.9,894.1,307.64
R2,Pack-2,12508.8,890.1,307.47
R2,Pack-2,12504.2,893.5,307.24
R3,Charger,1209.0,800.3,180.29
R3,Charger,1195.8,794.7,180.05
R3,Charger,1203.6,800.7,179.93
R3,Charger,1205.6,806.8,179.70
R3,Charger,1200.0,799.5,179.91
R3,Charger,1192.8,797.4,180.12
R3,Charger,1193.9,800.8,179.61
R3,Charger,1196.2,801.1,180.26
R3,Conveyor,18401.7,2596.1,0.15
R3,Conveyor,18389.5,2591.8,359.87
R3,Conveyor,18396.2,2590.1,0.15
R3,Conveyor,18404.5,2596.9,359.67
R3,Conveyor,18397.0,2584.4,359.98
R3,Conveyor,18403.0,2591.0,0.05
R3,Conveyor,18401.2,2595.9,359.84
R3,Conveyor,18395.8,2589.0,0.35
R3,Pack-1,8998.9,14205.5,90.05
R3,Pack-1,8999.2,14200.6,89.96
R3,Pack-1,9004.3,14198.3,89.87
R3,Pack-1,8996.0,14208.3,90.01
R3,Pack-1,9000.1,14198.9,90.07
R3,Pack-1,9000.3,14196.7,90.05
R3,Pack-1,9003.5,14196.2,89.80
R3,Pack-1,8998.7,14194.6,89.53
R3,Pack-2,12497.4,899.7,307.38
R3,Pack-2,12503.2,901.8,307.52
R3,Pack-2,12497.9,899.3,307.47
R3,Pack-2,12502.8,896.4,307.27
R3,Pack-2,12492.0,901.9,307.22
R3,Pack-2,12505.5,897.2,307.45
R3,Pack-2,12504.5,894.2,307.65
R3,Pack-2,12499.6,894.6,307.19
R4,Charger,1201.7,799.5,181.11
R4,Charger,1202.2,799.5,180.77
R4,Charger,1200.7,800.8,180.79
R4,Charger,1203.3,802.0,180.60
R4,Charger,1199.1,797.5,181.40
R4,Charger,1200.6,802.1,180.77
R4,Charger,1201.7,798.3,180.96
R4,Charger,1201.3,799.3,180.96
R4,Conveyor,18397.1,2591.1,0.80
R4,Conveyor,18400.0,2592.7,0.78
R4,Conveyor,18400.3,2592.0,0.67
R4,Conveyor,18402.7,2593.7,0.94
R4,Conveyor,18397.1,2591.5,1.01
R4,Conveyor,18397.7,2593.1,0.77
R4,Conveyor,18400.7,2592.6,0.89
R4,Conveyor,18402.2,2592.7,1.16
R4,Pack-1,9001.4,14198.6,90.99
R4,Pack-1,9000.9,14198.1,91.03
R4,Pack-1,9001.3,14202.2,90.95
R4,Pack-1,8997.7,14203.4,90.80
R4,Pack-1,9000.6,14198.9,90.62
R4,Pack-1,9000.3,14199.5,90.82
R4,Pack-1,8999.7,14202.1,90.56
R4,Pack-1,9000.7,14201.9,90.76
R4,Pack-2,12499.5,899.9,308.15
R4,Pack-2,12501.5,901.7,308.23
R4,Pack-2,12500.8,900.9,308.50
R4,Pack-2,12501.9,899.7,307.96
R4,Pack-2,12498.8,901.1,308.45
R4,Pack-2,12502.3,898.9,308.30
R4,Pack-2,12499.9,899.8,308.40
R4,Pack-2,12500.7,899.0,308.19
R5,Cold-store,2502.0,15987.0,135.26
R5,Cold-store,2499.1,15988.9,135.17
R5,Cold-store,2500.9,15988.2,134.79
R5,Cold-store,2502.3,15989.1,135.15
R5,Cold-store,2502.4,15988.2,135.08
R5,Cold-store,2499.8,15990.5,134.81
R5,Cold-store,2500.9,15990.3,135.09
R5,Cold-store,2502.4,15988.2,134.64
R5,Cold-store,2500.6,15989.7,134.82
R5,Cold-store,2497.5,15990.0,135.70
R5,Cold-store,2501.0,15989.3,135.02
R5,Cold-store,2498.8,15990.2,135.09
R5,Cold-store,2501.3,15989.9,135.03
R5,Cold-store,2503.2,15989.2,135.17
R5,Cold-store,2500.3,15989.2,134.82
R5,Cold-store,2504.3,15986.5,134.98
