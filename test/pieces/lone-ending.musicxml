<score-partwise><part id="P1">
<measure number="1"><attributes><divisions>1</divisions></attributes><sound tempo="60"/><note><pitch><step>C</step><octave>5</octave></pitch><duration>2</duration></note></measure>
<measure number="2"><barline location="left"><ending number="1" type="start"/></barline><note><pitch><step>E</step><octave>5</octave></pitch><duration>2</duration></note><barline location="right"><ending number="1" type="stop"/><repeat direction="backward"/></barline></measure>
<measure number="3"><note><pitch><step>A</step><octave>4</octave></pitch><duration>2</duration></note></measure>
</part></score-partwise>
