name
Cascade Telephone
Cascade Wireless
Harbor Fiber
Northwind Mobile
