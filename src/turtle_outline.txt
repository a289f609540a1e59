                                                     .-----._
      .--._                                           '-.    '-.
      \    '-.                                                  \
       '-._  \                                                   |


                                                                      .---._
   .-                                                                    o  \
 <                                                                           )
   '-.                                                                   o  /
                                                                      '---''


       _.-'  /                                                   |
      /    .-'                                                  /
      '--''                                           .-'   _.-'
                                                     '-----''
