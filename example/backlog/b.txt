From: orders@fernandkettle.example
Subject: Your Fern & Kettle order

Hello Priya Rao,

Order number: FK-11211
Placed on 2027-01-04 through our web shop.
25 items are on their way.

Subtotal: £2,310.00
Total: £2,310.00

Thank you for shopping with us.
