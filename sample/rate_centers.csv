name,prefixes,aliases
"Alder Creek, OR",503-555,ALDER CRK
"Birch Falls, OR",971-555,
"Birch Falls, WA",360-555,
"Birch Hill, OR",,
"Cedar Valley, OR",541-555 458-555,CEDAR VLY; Old Quarry
"Dale Junction, OR",,DALE JCT
"Elk Harbor, WA",206-555 564-555,
"Peña Blanca, NM",505-555,
