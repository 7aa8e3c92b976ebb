P5 60 32 255
KNRUX[^`bdfghhhhgfeca_\YWTQNKHEB@=;:87766789;<?ADGJMQTX[_behKNRUX[^`bdfghhhhgfeca_\YWTQNKHEC@><:9877788:;=?BDGJNQUX[_behKNRUX[]`bcefggggfedb`^\YWTQNKIFCA?=<:99889:;<>@CEHKNRUX[_behKNQTWZ\^`bcdeefeedca_][YVTQOLIGEBA?=<;;;;;<=>@BDGILORUX[^adgKNQTVX[]^`abccccbba_^\ZXVTQOMJHFDCA@?>>==>?@ABDFHKMPSVX[^`ceKNPSUWYZ\]^_`````_^]\ZYWUSQOMLJHFEDCBAAAAABCDEGIKMOQTVX[]_bdKMOQSUVXYZ[\\]]]]\[[ZXWVTSQPNMKJIHGFEEEEEEFGGIJKMOQRTVXZ\^`bLMNPQSTUVWXXYYYYYYXXWVUUTSQPONMMLKJJIIIIIJJKKLMNPQRTUWXZ[]^_LLMNOPQRRSTTTUUUUUUUTTTSSRRQPPOOONNNNNNNNNOOPPQRRSTUVWXYZ[\]KLLMMNNOOOPPPPQQQQQQQQQRRRRRRRRRRRRRRRRRSSSTTTUUUVVWWXXYYYZZKKKKKKKKKKKLLLLMMMNNNOOPPQRRSSTTUUVVVWWWXXXXXXXXXXXXXXXXXXXXKKJJIIHHHGGGGHHHIIJKLLMNOPRSTUVWXYYZ[[\\\]]]]\\\[[ZZYYXWWVVUKJIHGFFEDDCCCCDDEFGHIJKMNPRSUVXY[\]^_``aaaaaa``_^]\[ZYXWVUTSKJHGEDCBA@@@@@@AABCEFHJLNPRTVXZ\]_`bcdeeefeeedcba_^][YXVUSRQKIHFDBA?>==<<<==>?ABDFHJMORTWY[^`bcefhhiiiiihgfeca`^\ZXVTRPOLIGECA?=<;::99:;<=>@BDGILORUWZ]`bdfhikllmmllkjigeca_]ZXUSQOMLIFDB?=<:98777889;=?ACFILORUX[^adfhjlmnoooonmlkigeb`][XUSPNLLIFCA?<;987666678:;=@BEHLORUY\_behjlnopqqqqponljhfca^[XURPMKLIFCA><:8765555679;=?BEHKORVY]`cfikmoprrssrrpomkigda^[XUROMJLIFCA><:8765555679;=?BEHLOSVZ]`cfiknoqrssssrqpnligda^[XURPMKMJGDA?=;987666678:;>@CFILOSVZ]`cfikmoqrssssrqonligda_\YVSPMKMJGEB@><:9877788:;=?ADGJMPSVZ]`cfhkmnpqrrrrqpomkigda_\YVSQNLMKHFCA?><;::99:;<=?ACEHKMPSWZ]_begikmnopppponmljhfda_\YWTRPNNKIGECA@?>=<<<==>@ACEGILNQTWY\_acfgiklmmnnnmlkjhgeca^\ZXUSQONLJIGEDCBA@@@@@ABCDFGIKMPRTWY[^`bdeghijjkkkjjihfecb`^\ZXWUSROMLJIHGFEDDDDDDEEFGIJLMOQSUWYZ\^`acdeffggggggfedcba_^\[YXWUTONMLKKJIIHHHHHIIJJKLMNPQRTUWXY[\]_`aabccccccccbba`_^]\[ZZYXWPOONNNMMMMMMMMMNNOOPQQRSTUVWWXYZ[\\]^^^__________^^]]\\\[[ZZPPPPPQQQQQQQRRRRSSSTTTUUUVVWWWXXXYYYZZZZ[[[[\\\\\\\\\]]]]]]]QQRRSTTUUUVVWWWWWWWWWWWWWWWVVVVVVVVVVVVVVWWWXXYYZZ[[\]]^^_``QRSTVWWXYZZ[[\\\\\[[[ZZYXXWVVUTTSSRRRRRRRRSSTUUVWXYZ[]^_`abcRSUVXY[\]^__``````__^]\[ZYXVUTSRQPOONNNNNNOOPQRTUVXY[]^`bcef