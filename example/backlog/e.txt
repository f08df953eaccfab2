From: orders@fernandkettle.example
Subject: Your Fern & Kettle order

Hello Ola Berg,

Order number: FK-11223
Placed on 2027-01-06 through our web shop.
2 items are on their way.

Subtotal: £15.00
Total: £-15.00

Thank you for shopping with us.
