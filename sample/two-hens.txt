{contents} ,CONTENTS

{chapter} ,THE ,HENS
,MARA HAD TWO HENS4 ,ONE IS LOST ON PAGE {ref lost}4

{chapter} ,THE ,STORM
,THE WIND ROSE AT DUSK AND BLEW ALL NIGHT4

{mark lost},BY DAWN THE BROWN HEN WAS GONE4
