subscriber,fee
ana,99.90
bia,79.90
joão,120.00
