order,numbers,carrier,destination,port_date
Mill Dental,541-555-0100 to 0199,Quickline,DALE JCT,2027-02-01
Mill Dental,360-555-0142,Harbor Fiber,"Elk Harbor, WA",2027-02-01
Bay Books,206-555-0100,Harbor,"Elk Harbor, WA",2027-02-01
