# Characters that are written together here count as one letter.
a b c ch d dd e f ff g ng h i j l ll m n o p ph r rh s t th u w y

â ê î ô û ŵ ŷ
