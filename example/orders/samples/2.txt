Order 207
Items:
{{item.qty=10}} x {{item.name=Jam 330 g}} £{{item.price=3.10}}

Total: £{{total=31.00}}
