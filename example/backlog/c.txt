From: orders@fernandkettle.example
Subject: Your Fern & Kettle order

Hello Tom Hale,

Order number: FK-11215
Placed on 2027-01-05 through our web shop.
2 items are on their way.

Subtotal: £18.00
Amount due: £21.95

Thank you for shopping with us.
