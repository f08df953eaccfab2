From: orders@fernandkettle.example
Subject: Your Fern & Kettle order

Hello {{customer=Sean O'Day}},

Order number: {{order=FK-9871}}
Placed on {{date=2026-12-19}} through our web shop.
{{items=12}} items are on their way.

Subtotal: £1,204.00
Total: £{{total=1,204.00}}

Thank you for shopping with us.
