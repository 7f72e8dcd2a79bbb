# A line for each reading: the word in its unmutated form, and then its tags.
# A word that's tagged "fixed" never mutates. One with a capital is only found with a capital.

# Without "fixed", "hi" could be read as h + "i", and "hyn" as h + "yn".
y         article fixed
y         particle fixed
yr        article fixed
yr        particle fixed
'r        article fixed
a         conj fixed
a         particle fixed
ac        conj fixed
neu       conj fixed
yn        prep fixed
yn        predicate fixed
yn        aspect fixed
'n        predicate fixed
'n        aspect fixed
'n        our fixed
yng       prep fixed
ym        prep fixed
am        prep fixed
ar        prep fixed
at        prep fixed
gan       prep fixed
gyda      prep fixed
heb       prep fixed
i         prep fixed
o         prep fixed
wrth      prep fixed

fy        my fixed
dy        your fixed
ei        his fixed
ei        her fixed
'i        his fixed
'i        her fixed
ein       our fixed
eu        their fixed
'u        their fixed
i         pronoun fixed
ef        pronoun masc fixed
e         pronoun masc fixed
o         pronoun masc fixed
hi        pronoun fem fixed
ni        pronoun fixed
chi       pronoun fixed

dau       number
dwy       number
tri       number
chwe      number

cân       noun fem
cath      noun fem
chwaer    noun fem
gardd     noun fem
gêm       noun fem fixed
llaw      noun fem
llong     noun fem
mam       noun fem
merch     noun fem
neuadd    noun fem
pont      noun fem
rhaglen   noun fem
tref      noun fem
ysgol     noun fem
afal      noun masc
bara      noun masc
brawd     noun masc
car       noun masc
ci        noun masc
coffi     noun masc
côr       noun masc
croeso    noun masc
de        noun masc   # south
de        noun fem    # right
glas      noun masc
glaw      noun masc
pentref   noun masc
tad       noun masc
te        noun masc
tŷ        noun masc
cathod    noun plural
plant     noun plural

Bangor    place
Caerdydd  place
Cymru     place
Gwynedd   place
Llanelli  place
Dewi      person fixed
Mair      person fixed

bach      adj
braf      adj fixed
da        adj
du        adj
glas      adj
llawn     adj
mawr      adj
newydd    adj

aeth      verb
cân       verb
daeth     verb
gwelodd   verb
gwn       verb
mae       verb fixed
roedd     verb
canu      verbnoun
byw       verbnoun
byw       adj
cysgu     verbnoun
dod       verbnoun
mynd      verbnoun
