P5 64 32 255
KNQTWZ]_acefghhhhgfecb`][XVSPMJHEB@><:987667789;<>ACFILORVY\_behKNQTWZ]_acefghhhhgfecb`][XVSPMKHEC@><;98877789:;=?ADGILPSVY\`cehKNQTWZ\^abdefggggfedca_][XVSPNKHFDA?><;:99899:;<>@BEGJMPSVY\_behKNQTVY[]_abdeeefeedca`^\ZXUSQNLIGECA?>=<;;;;;<=>@BDFIKNQTVY\_bdgKNPSUXZ\]_`abcccccba`^][YWUSQOLJHFECA@?>>==>>?@ABDFHJLOQTWY\^aceKNPRTVXZ[]^__`````_^]\[ZXVUSQOMLJHGEDCBAAAAAABCDEGHJLNPRUWY[^`bdKMOQSTVWXZ[[\]]]]]\\[ZYXWUTSQPNMLJIHGFFEEEEEEFGGIJKMNPRSUWY[]^`bKMNPQRSTUVWXXYYYYYYXXWWVUTSRQPONMMLKJJJIIIIIJJKKLMNOQRSUVWYZ\]^_KLMNOPQQRSSTTUUUUUUUUTTTSSRRQQPPOOONNNNNNNNNNOOPPQRRSTUVWXYYZ[\]KLLMMNNNOOOPPPPQQQQQQQQQQRRRRRRRRRRRRRRRRRSSSSTTTUUUVVWWWXXYYZZZKKKKKKKKKKKKLLLLMMMMNNOOPPQQRRSSTTUUUVVWWWWXXXXXXXXXXXXXXXXXXXXXKKJJIIHHHHGGGGHHHIIJKKLMNOPQRSTUVWXXYZ[[\\\]]]]]\\\[[ZZYYXXWWVVUKJIHGGFEEDDCCCDDDEFFGHJKLNOPRSUVXYZ\]^__`aaaaaaa``_^]]\[ZYWVUTTSLJIGFECBBA@@@@@@AABCDFGIKLNPRTVXZ[]_`abcdeeefeeedcba`_]\ZYWVTSRPLJHFDCA@?>==<<<==>?@BCEGIKNPRUWY[]_acefghiiiiiihgfecb`_][YWUSRPNLIGECA@>=;;::99:;;=>@BDFHKMPRUXZ]_bdfgijkllmmllkjigfdb`^[YWUSQOMLIGDB@><;:98777889;<>@BEGJMPSVX[^acfhjkmnooooonmlkigeca^\YWTRPNLLIGDB?=;:8766666789;=?ADGJMPSVY\_begikmopqqqqqponlkifdb_\ZWTROMKLIGDA?=;98765555679:<?ADGJMPSVZ]`cehjlnpqrrssrqpomljgeb_]ZWTROMJLJGDB?=;98765555679:<?ADGJMPSWZ]`cfhkmopqrssssrqpnljhec`]ZWUROMJMJGDB@=<:8766666789;=?BDGJMPTWZ]`cfhkmopqrsssrrqonljhec`]ZXURPMKMJHECA?=;:98777889;<>@CEHKNQTWZ]`cehjlnopqrrrrqpomkigeb`][XUSPNLMKIFDB@>=<;::99:;<=>@BDGILNQTWZ]_bdgiklnoopppponmljhfdb`][YVTROMNLIGFDBA?>==<<<==>?ABDFHJMORTWZ\_acegijklmnnnnmlkjigecb_][YWUSQONLKIGFDCBAA@@@@@ABCDEGHJLNPSUWY[]_acefgiijkkkkjjihgedba_][ZXVUSROMLKIHGFEEDDDDDDEEFGHJKMNPRSUWYZ\^_abcdefgggggggfedcba`^]\ZYXVUTONMLLKJJIIHHHHHIIJJKLMNOPRSTUWXY[\]^_`abbccccccccbba``_^]\[ZYYXWPOONNNMMMMMMMMMMNNNOPPQRRSTUVWXXYZ[\\]]^^___________^^^]]\\[[[ZZPPPPPPQQQQQQQRRRRSSSSTTTUUUVVWWWXXXYYYZZZZ[[[[[\\\\\\\\\\]]]]]]]QQRRSSTTUUVVVWWWWWWWWWWWWWWWWVVVVVVVVVVVVVVVWWWXXXYYZ[[\\]]^__``QRSTUVWXYYZ[[[\\\\\[[[ZZYYXXWVVUTTSSSRRRRRRRRSSTUUVWXYZ[\]^_`abcRSUVXYZ[\]^_```````__^]]\[ZXWVUTSRQPOONNNNNNNOOPQRSUVWYZ\]_abcef