P5 62 32 255
KNQUX[]`bdegghhhhgfdb`^[YVSPMJHEB@><:98766778:;=@BEHKNRUX\_behKNRUX[]`bdefghhhggedb`^\YVSPNKHEC@><;98777789:<>@CEHKORUY\_behKNQTWZ]_acdffggggfecb`^[YVSQNKIFDA?=<:998899:<=?ADFILORVY\_behKNQTWY\^`acdeefeedcb`_][XVSQNLIGECA?><;;;;;;<>?ACEHJMPSVY\_bdgKNQSVXZ\^_abcccccba`_]\ZXUSQOMJHFDCA@?>>==>>?@BCEGILNQSVY\^aceKNPRTVXZ\]^_``````_^][ZXWUSQOMLJHGEDCBAAAAABBCEFHIKMPRTVY[]`bdKMOQSUVXYZ[\\]]]]\\[ZYXWVTSQPNMLJIHGFFEEEEEEFGHIKLNOQSUWY[\^`bKMNPQRTUVWWXXYYYYYXXWWVUTSRQPONMMLKJJIIIIIIJJKLMNOPQSTVWYZ[]^_KLMNOPQRRSSTTUUUUUUUTTTSSRRQQPPOOONNNNNNNNNNOOPPQRSTUUVWXYZ[\]KLLMMNNNOOOPPPQQQQQQQQQQRRRRRRRRRRRRRRRRRSSSSTTTUUVVVWWXXYYZZZKKKKKKKKKKKLLLLLMMMNNOOPPQQRRSSTTUUVVVWWWXXXXXXXXXXXXXXXXXXXXXKKJJIIHHHHGGGHHHIIJJKLMNOPQRSTUVWXYYZ[[\\\]]]]\\\\[[ZZYXXWWVVUKJIHGFFEDDDCCCDDEEFGHIJLMOPRSUVXY[\]^_``aaaaaaa`__^]\[ZYXWVUTSKJHGFDCBAA@@@@@@ABCDEGHJLNPRTVXZ\]_`bcddeefeeedcca`_^\[YXVTSRPLJHFDBA@?>=<<<<=>?@ACEGIKMPRTWY[^`bcefghiiiiihhgedca_][YWUTRPOLIGECA?><;::99::;<=?ACEHJMORUXZ]_bdfhijklmmmlkkihfdc`^\ZWUSQOMLIGDB@><;98877789:<=?BDGILORUX[^acfhjlmnooooonmljhfdb_]ZWURPNLLIFDA?=;9876666679:<>ACFILORVY\_begjlmopqqqqqpomkjgeb`]ZWUROMKLIFDA?<:9765555678:<>@CFILOSVY]`cfhkmopqrssrrqpnljhfc`][XUROMJLIGDA?<:9765555678:<>@CFILPSVZ]`cfikmoqrssssrrpomkifca^[XUROMJMJGDB?=;9876666679:<>ADFIMPSWZ]`cfikmoprrsssrqpomkifca^[XUSPMKMJHEC@><;98877789:<=@BDGJMPSWZ]`cehjlnoqqrrrqponljhfca^[XVSQNLMKHFDB@>=;::99::;<>?ACFHKNQTWZ]_begiklnoppppponmkigec`^[YVTRPNNKIGECB@?>==<<==>?@BDEHJLORTWY\_acegijlmmnnnmmlkihfdb`^\YWUSQONLJIGFDCBA@@@@@@ABCEFHJLNPRUWY[]`bcefhijjkkkjjihgfdca_^\ZXVUSROMLJIHGFEEDDDDDDEFGHIKLNOQSUWYZ\^`abdeffggggggffedca`_]\[YXWUTONMLKKJIIIHHHHHIIJKLMNOPQSTUWXY[\]^_`abbcccccccbbaa`_^]\[ZYYXWPOONNNMMMMMMMMMMNNOOPQQRSTUVWXXYZ[\\]]^^__________^^^]]\\\[[ZZPPPPPPQQQQQQRRRRSSSSTTTUUUVVWWWXXXYYYZZZZ[[[[[\\\\\\\\\]]]]]]]QQRRSSTTUUVVVWWWWWWWWWWWWWWWVVVVVVVVVVVVVVVWWWXXYYZZ[\\]]^__``QRSTUVWXYZZ[[[\\\\\[[[ZZYXXWVVUTTSSRRRRRRRRSSTTUVWXYZ[\]^_`abcRSUVXYZ\]^__```````_^^]\[ZYWVUTSRQPOONNNNNNOOPQRSTUWXZ[]_`bcef