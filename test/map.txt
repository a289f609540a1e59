                         _______           _______   .-----._
      .--._             /C1 ^^  \         /E1 ^   \   '-.    '-.
      \    '-.  _______/  ? - ?  \_______/ ~ ~ ~ ~ \_______     \
       '-._  \ /B1 ^^  \   13    /D1 ^^^ \  ~ ~ ~  /F1 ^^  \     |
       _______/? Moss ? \_______/    -    \_______/  ? - ?  \_______
      /A1 ^   \hut 9999 /C2 ^^^^\    6    /E2 ^^^^\   18    /G1 ^   \
     /  ! - !  \_______/    -    \_______/    -    \_______/ ~ ~ ~ ~ \.---._
   .-\   24    /B2 ^^^^\    6    /D2 ^^^^\    6    /F2 ^^^ \  ~ ~ ~  /   o  \
 <    \_______/    -    \_______/  [YOU]  \_______/    -    \_______/        )
   '-./A2 ^   \    6    /C3 ^^^ \ hut 45  /E3 ^^^ \    6    /G2 ^   \    o  /
     /  ! - !  \_______/    -    \_______/    -    \_______/ ~ ~ ~ ~ \'---''
     \   24    /B3 ^^  \    6    /D3 ^^^ \    6    /F3 ^^  \  ~ ~ ~  /
      \_______/  ? - ?  \_______/    -    \_______/  ? - ?  \_______/
       _.-'  /\    9    /C4 ^^  \    6    /E4 ^   \   18    /    |
      /    .-' \_______/  ? - ?  \_______/ ~ ~ ~ ~ \_______/    /
      '--''            \   13    /       \  ~ ~ ~  /  .-'   _.-'
                        \_______/         \_______/  '-----''
