Ines (photographer): top-up 2,505.00
  held    UK      inside pages  2027-03
  held    UK      online        2027-03 to 2027-05
  needed  UK      cover         2027-03             1 x 1,500.00  1,500.00
  needed  France  inside pages  2027-05               1 x 600.00    600.00
  needed  UK      online        2027-06 to 2028-02     9 x 45.00    405.00

Ada (model): top-up 1,530.00
  held    UK      inside pages  2027-03
  needed  UK      cover         2027-03             1 x 900.00  900.00
  needed  France  inside pages  2027-05             1 x 300.00  300.00
  needed  UK      online        2027-03 to 2028-02  12 x 27.50  330.00  at Bea's rate

Bea (model): top-up 1,530.00
  held    UK      inside pages  2027-03
  needed  UK      cover         2027-03             1 x 900.00  900.00  at Ada's rate
  needed  France  inside pages  2027-05             1 x 300.00  300.00  at Ada's rate
  needed  UK      online        2027-03 to 2028-02  12 x 27.50  330.00

Sam (stylist): top-up 120.00
  held    UK      inside pages  2027-03
  held    UK      cover         2027-03
  held    France  inside pages  2027-05
  needed  UK      online        2027-03 to 2028-02  12 x 10.00  120.00

Total: 5,685.00
Permission is still needed from: Ines, Ada, Bea, Sam
