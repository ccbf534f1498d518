{comment} A sample book in uncontracted Braille ASCII. README.md has some page sizes to try.
,THE ,KEEPER OF ,GULL ,ROCK

,A SHORT STORY1 WITH A GLOSSARY ON PAGE {ref glossary}4

{contents} ,CONTENTS

{chapter arrival} ,THE ,ROCK
,MARA CAME TO ,GULL ,ROCK IN THE LAST WEEK OF AUTUMN1 WITH ONE TRUNK1 TWO HENS AND A
LETTER THAT NAMED HER KEEPER OF THE LIGHT4 ,THE BOATMAN WOULD NOT STAY FOR TEA4 ,HE
POINTED AT THE SKY1 SET HER TRUNK ON THE WEED AND PUSHED OFF AGAIN4

,THE TOWER HAD NINETY STEPS4 ,SHE COUNTED THEM TWICE1 GOING UP AND COMING DOWN1 AND
FOUND THE OLD KEEPER'S LOG ON THE LAST ONE1 HELD OPEN BY A STONE4

{section rules} ,THE OLD KEEPER'S RULES
{mark wick},TRIM THE WICK AT DUSK AND AGAIN AT MIDNIGHT4 ,WIND THE CLOCKWORK EVERY FOUR
HOURS4 ,NEVER TRUST A QUIET SEA1 AND NEVER LEND THE LADDER4

,UNDER THESE HE HAD WRITTEN ONE MORE1 IN PENCIL4 {mark bell},IF THE LAMP FAILS1 RING THE
BELL1 AND DO NOT STOP UNTIL SOMEONE ANSWERS4

{chapter storm} ,THE ,STORM
,IT CAME IN ,JANUARY1 OUT OF THE NORTH4 ,BY NOON THE HENS WERE IN THE KITCHEN1 AND BY
DUSK THE SPRAY WAS GOING OVER THE GALLERY "<SEE PAGE {ref gallery}"> IN SHEETS4

,SHE TRIMMED THE WICK AS SHE HAD BEEN TOLD TO ON PAGE {ref wick}4 ,AT MIDNIGHT A PANE
BURST1 AND THE WIND PUT OUT THE LAMP AS EASILY AS A CHILD WOULD A CANDLE4

{section} ,A LONG NIGHT
,MARA REMEMBERED THE RULE IN PENCIL "<PAGE {ref bell}">4 ,SHE TIED HERSELF TO THE RAIL
AND RANG4 ,THE WIND SAID ONLY WHOOOOOOOOOOOOOOOOOOOOOOOOOOOOOOOOOOOOOOSH1 HOUR AFTER
HOUR1 AND SHE RANG THROUGH THAT TOO4

,A LITTLE BEFORE DAWN1 FROM VERY NEAR THE REEF1 A SHIP'S HORN ANSWERED4 ,THEN IT
ANSWERED AGAIN FROM FARTHER OFF1 AND SHE KNEW THAT THEY HAD TURNED4

{chapter} ,WHAT THE ,BOATMAN ,BROUGHT IN THE ,SPRING
,HE BROUGHT SIX PANES OF GLASS1 A SACK OF CORN AND A CAKE FROM THE COOK OF THE SHIP4
,THIS TIME HE STAYED FOR TEA1 AND SHE TOLD HIM ALL THAT HAPPENED FROM PAGE {ref storm}
ON4

,WHEN HE HAD GONE SHE TOOK DOWN THE LOG1 FOUND THE RULES "<PAGE {ref rules}"> AND WENT
OVER THE LAST OF THEM IN INK4

{chapter glossary} ,GLOSSARY
,CLOCKWORK3 THE WEIGHTS AND WHEELS THAT TURN THE LENS4

{mark gallery},GALLERY3 THE BALCONY THAT RUNS ROUND THE LAMP ROOM4

,WICK3 THE PART OF THE LAMP THAT BURNS4 ,SEE PAGE {ref wick}4
