file,size,sha256,tape,offset
bg/harbor.txt,32,4556bccb94d16ea254749717d9aab769a1a9ca9a39a1ac5a0183ed8a07f00daa,BG01,0
bg/rooftop.txt,37,4ddc54f0315828291d051d156259bd249a48bb3135236fb8cc3dff4ebebf5319,BG01,32
c01/mio-1.txt,22,6a92ebd2dbf1172d27ae18dde7c882005bee7a53023d0c28f59dbb59fbca4103,CEL01,0
c01/mio-2.txt,18,740848f02eb86c3677fd24cdaabd002788091197c2d984ae7d97d2a0bf9f8c22,CEL01,22
c02/gull.txt,18,b7857ef9a4fcfd2ba526dbaf3c0cfe9cfdc27250051a1fbb64d2297186b2808d,CEL01,40
c03/ren.txt,21,184a874a6127ddf96298fdc89672003bda04db230bbddacc37ccdca0afaca61e,CEL02,0
c04/cat.txt,24,cf7d696cbc55fa9b9b77dbb600c510d550fda002ada106a24ccf9600e851574c,CEL02,21
bg/harbor.txt,32,4556bccb94d16ea254749717d9aab769a1a9ca9a39a1ac5a0183ed8a07f00daa,DUP01,0
c03/ren.txt,21,184a874a6127ddf96298fdc89672003bda04db230bbddacc37ccdca0afaca61e,DUP01,32
