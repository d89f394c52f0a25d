<score-partwise><part>
<measure number="1">
<attributes><divisions>1</divisions></attributes><sound tempo="60"/>
<barline location="left"><repeat direction="forward"/></barline>
<direction><direction-type><dynamics><f/></dynamics></direction-type></direction>
<note><pitch><step>C</step><octave>5</octave></pitch><duration>1</duration><voice>1</voice></note>
</measure>
<measure number="2">
<barline location="left"><ending number="1" type="start"/></barline>
<sound tempo="30"/>
<direction><direction-type><dynamics><pp/></dynamics></direction-type></direction>
<note><pitch><step>D</step><octave>5</octave></pitch><duration>1</duration><voice>1</voice></note>
<barline location="right"><ending number="1" type="stop"/><repeat direction="backward"/></barline>
</measure>
<measure number="3">
<barline location="left"><ending number="2" type="start"/></barline>
<note><pitch><step>E</step><octave>5</octave></pitch><duration>1</duration><voice>1</voice></note>
<direction><direction-type><dynamics><mp/></dynamics></direction-type></direction>
<note><pitch><step>F</step><octave>5</octave></pitch><duration>1</duration><voice>1</voice></note>
<barline location="right"><ending number="2" type="stop"/></barline>
</measure>
<measure number="4">
<barline location="left"><repeat direction="forward"/></barline>
<note><pitch><step>G</step><octave>5</octave></pitch><duration>1</duration><voice>1</voice></note>
</measure>
<measure number="5">
<barline location="left"><ending number="1" type="start"/></barline>
<sound tempo="40"/>
<direction><direction-type><dynamics><ff/></dynamics></direction-type></direction>
<note><pitch><step>D</step><octave>5</octave></pitch><duration>1</duration><voice>1</voice></note>
<barline location="right"><ending number="1" type="stop"/><repeat direction="backward"/></barline>
</measure>
<measure number="6">
<note><pitch><step>C</step><octave>5</octave></pitch><duration>1</duration><voice>1</voice></note>
</measure>
</part></score-partwise>
