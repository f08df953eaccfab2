From: orders@fernandkettle.example
Subject: Your Fern & Kettle order

Hello {{customer=Ann Lee}},

Order number: {{order=FK-10442}}
Placed on {{date=2026-11-03}} through our web shop.
{{items=3}} items are on their way.

Subtotal: £38.50
Total: £{{total=42.45}}

Thank you for shopping with us.
