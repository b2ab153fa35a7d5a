customer,plan,period,amount,tax
Ada,pro,2026-12,49.00,4.04
Ben,basic,2026-12,9.50,0.78
Cyd,team,2026-12,190.00,15.68
Dev,sms,2026-12,0.10,0.01
Dev,sms,2026-12,0.10,0.01
Dev,sms,2026-12,0.10,0.01
Eve,pro,2026-12,50.00,4.13
Fay,basic,2026-12,9.50,0.78
