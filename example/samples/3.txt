From: orders@fernandkettle.example
Subject: Your Fern & Kettle order

Hello {{customer=Mary-Jo Park}},

Order number: {{order=FK-11006}}
Placed on {{date=2027-01-02}} through our web shop.
{{items=2}} items are on their way.

Subtotal: £9.00
Total: £{{total=12.95}}

Thank you for shopping with us.
