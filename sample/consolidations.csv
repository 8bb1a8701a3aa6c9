absorbed,into,effective
"Alder Creek, OR","Birch Hill, OR",2019-03-01
"Dale Junction, OR","Cedar Valley, OR",2021-01-01
"Birch Hill, OR","Cedar Valley, OR",2024-07-15
"Birch Falls, WA","Elk Harbor, WA",2030-01-01
