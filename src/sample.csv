Batch,Salt,Acidity,Firmness,Creaminess,Nuttiness,Aroma
V01,3,3,28,8,2,1.5
V02,7,8,62,3,3,3
V03,5,4,84,4,9,3.5
V04,8,5,36,7,3,5
V05,2,3,24,9,2,1
V06,6,9,58,2,2,
V07,5,3,90,3,8,3
V08,9,5,30,8,4,4.5
V09,3,2,,8,3,2
V10,7,7,68,3,4,2.5
V11,4,4,78,5,9,4
V12,8,6,42,,3,4.5
V13,4,4,34,9,1,1.5
V14,,8,66,2,3,2.5
V15,6,4,88,4,7,3.5
V16,2,9,16,2,1,5
