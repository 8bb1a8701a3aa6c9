name,prefixes
"Alder Creek, OR",503-555
"Birch Falls, OR",971-555
"Birch Falls, WA",360-555
"Birch Hill, OR",
"Cedar Valley, OR",541-555 458-555
"Dale Junction, OR",
"Elk Harbor, WA",206-555 564-555
"Peña Blanca, NM",505-555
