agent,name,district,van
S1,गुप्ता न्यूज़ एजेंसी,सीतापुर,UP34-1021
S2,रेलवे बुक स्टॉल,सीतापुर,UP34-1021
S3,वर्मा पान भंडार,सीतापुर,UP34-1021
H1,अंसारी पेपर सेंटर,हरदोई,UP30-0457
H2,बस अड्डा स्टॉल,हरदोई,UP30-0457
H3,मिश्रा जनरल स्टोर,हरदोई,UP30-0457
