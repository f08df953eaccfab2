Order 11
Items:
{{item.qty=2}} x {{item.name=Blue mug}}   £{{item.price=4.00}}
{{item.qty=1}} x {{item.name=Tray}}      £{{item.price=12.50}}

Total: £{{total=20.50}}
