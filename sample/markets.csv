district,day
सीतापुर,friday
हरदोई,मंगलवार
हरदोई,2027-01-14
