page,url,readers
/flooding,https://floodhelp.example/kit,52000
/money-worries,https://debtline.example/advice,31000
/caring,https://carers.example/grants,8400
/heating-costs,https://warmhomes.example/scheme,12500
/renting,https://tenants.example/deposits,19000
/housing-repairs,https://tenants.example/repairs,2100
/eviction,https://tenants.example/eviction,1700
/transport,https://buses.example/times,4300
/transport,https://buses.example/fares,4300
/transport,https://buses.example/passes,4300
