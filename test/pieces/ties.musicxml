<score-partwise><part>
<measure number="1">
<attributes><divisions>1</divisions></attributes><sound tempo="60"/>
<direction><direction-type><words>m.d. solo</words></direction-type></direction>
<note><grace/><pitch><step>C</step><octave>5</octave></pitch><tie type="start"/><voice>1</voice></note>
<note><pitch><step>C</step><octave>5</octave></pitch><duration>1</duration><tie type="stop"/><voice>1</voice></note>
<note><pitch><step>D</step><octave>5</octave></pitch><duration>2</duration><tie type="start"/><voice>1</voice></note>
<backup><duration>3</duration></backup>
<note><pitch><step>E</step><octave>4</octave></pitch><duration>2</duration><voice>2</voice></note>
<note><pitch><step>G</step><octave>4</octave></pitch><duration>1</duration><tie type="start"/><voice>2</voice></note>
</measure>
<measure number="2">
<direction><direction-type><words>soft chords</words></direction-type></direction>
<note><pitch><step>D</step><octave>5</octave></pitch><duration>1</duration><tie type="stop"/><voice>1</voice></note>
<note><pitch><step>E</step><octave>5</octave></pitch><duration>1</duration><tie type="stop"/><voice>1</voice></note>
<note><pitch><step>F</step><octave>5</octave></pitch><duration>1</duration><voice>1</voice></note>
<backup><duration>3</duration></backup>
<note><pitch><step>G</step><octave>4</octave></pitch><duration>3</duration><tie type="stop"/><voice>2</voice></note>
</measure>
<measure number="3">
<note><pitch><step>G</step><octave>5</octave></pitch><duration>1</duration><voice>1</voice></note>
<note><pitch><step>C</step><octave>5</octave></pitch><duration>2</duration><tie type="start"/><voice>1</voice></note>
<backup><duration>3</duration></backup>
<note><pitch><step>C</step><octave>4</octave></pitch><duration>3</duration><voice>2</voice></note>
</measure>
<measure number="4">
<note><pitch><step>E</step><octave>5</octave></pitch><duration>3</duration><voice>1</voice></note>
<backup><duration>3</duration></backup>
<note><pitch><step>C</step><octave>5</octave></pitch><duration>3</duration><tie type="stop"/><voice>2</voice></note>
</measure>
</part></score-partwise>
