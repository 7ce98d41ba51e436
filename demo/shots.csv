shot,file
ep1-c01,bg/harbor.txt
ep1-c01,c01/mio-1.txt
ep1-c01,c01/mio-2.txt
ep1-c02,bg/harbor.txt
ep1-c02,c02/gull.txt
ep1-c03,bg/rooftop.txt
ep1-c03,c03/ren.txt
ep1-c04,bg/rooftop.txt
ep1-c04,c04/cat.txt
