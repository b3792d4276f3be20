kind,name,calls,seconds,menu,digit,words
greeting,Greeting,,9,,,Thank you for calling Northwind Mobile. Please choose from these options.
reserved,repeat,,3,,9,To hear these options again
reserved,an agent,,2.5,,0,To speak to an agent
reason,new customers,2100,7.5,,,To join Northwind Mobile and hear about our latest offers
reason,upgrades,3400,5,,,To upgrade your phone or add a line
reason,business accounts,600,4,,,
menu,billing,,3.5,,,For billing and payments
reason,paper bills,250,4.5,billing,,To ask for a paper copy of a bill
reason,bill questions,7200,4,billing,,For a question about your bill
reason,refunds,900,2.5,billing,,
reason,paying a bill,15800,2.5,billing,,To pay a bill
menu,technical support,,3,,,
reason,voicemail,700,3.5,technical support,,For help with voicemail
menu,travel,,4,technical support,,If you're traveling abroad
reason,roaming passes,1300,3.5,travel,,To buy a roaming pass
reason,no signal abroad,450,4,travel,,If you have no signal abroad
reason,no signal,9400,3.5,technical support,,If you have no signal
reason,store hours,1100,4.5,,,For store locations and hours
reason,lost phones,4800,4,,,If your phone is lost or stolen
