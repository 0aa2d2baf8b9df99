
1080598005 26185 113 2 4859
