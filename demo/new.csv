customer,period,plan,amount,tax,run
Fay,2026-12,STARTER,9.5,0.78,7
Eve,2026-12,PRO,50,4.12,7
Dev,2026-12,SMS,0.1,0.01,7
Cyd,2026-12,TEAM,190,15.67,7
Dev,2026-12,SMS,0.1,0.01,7
Ada,2026-12,PRO,49,4.04,7
Ben,2026-12,BASIC,9.5,0.78,7
