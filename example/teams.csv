team,days,required,meets
Platform,3,Tue,Security; Data; Mobile
Web,3,,Design; Product; Platform
Mobile,3,,Design; Quality
Data,2,,Finance; Product; Marketing
Security,2,,Legal
Quality,3,,Web; Support
Design,3,Wed,Product; Marketing
Product,4,,Sales; Support
Sales,3,Mon,Marketing; Legal; Finance
Support,4,Fri,
Marketing,2,,Legal
Finance,2,Mon Thu,Legal; People
Legal,1,Fri,
People,2,,Legal; Operations
Operations,5,,
Research,1,,Data; Design; Security; Marketing
