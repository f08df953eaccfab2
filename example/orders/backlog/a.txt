Order 31
Items:
1 x Tea towel  £5.00
12 x Spoon     £0.50

Total: £11.00
