From: orders@fernandkettle.example
Subject: Your Fern & Kettle order

Hello José Núñez,

Order number: FK-11210
Placed on 2027-01-04 through our web shop.
4 items are on their way.

Subtotal: £61.00
Total: £64.95

Thank you for shopping with us.
