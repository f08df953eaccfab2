From: orders@fernandkettle.example
Subject: Your Fern & Kettle order

Hello Li Wei,

Order number: FK-11219
Placed on 2027-01-05 through our web shop.
6 items are on their way.

Subtotal: £75.00
Total: £78.95

This replaces:
Order number: FK-11102
