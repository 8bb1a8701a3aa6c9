name,aliases
Cascade Telephone,Timberline Tel; CASCADE TELCO
Cascade Wireless,
Harbor Fiber,Quickline
Northwind Mobile,
