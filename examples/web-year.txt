Ines (photographer): top-up 700.00
  held  UK  online  2027-03 to 2027-05
  needed  Web year, 2027-03 to 2028-02: 21/24 of 800.00 = 700.00

Ada (model): top-up 500.00
  needed  Web year, 2027-03 to 2028-02: 24/24 of 500.00 = 500.00, at Bea's fee

Bea (model): top-up 500.00
  needed  Web year, 2027-03 to 2028-02: 24/24 of 500.00 = 500.00

Sam (stylist): top-up 240.00
  needed  UK      online  2027-03 to 2028-02  12 x 10.00  120.00
  needed  France  online  2027-03 to 2028-02  12 x 10.00  120.00

Total: 1,940.00
Permission is still needed from: Ines, Ada, Bea, Sam
