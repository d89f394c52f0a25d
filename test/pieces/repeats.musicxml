<?xml version="1.0" encoding="UTF-8"?>
<!DOCTYPE score-partwise PUBLIC "-//Recordare//DTD MusicXML 4.0 Partwise//EN" "partwise.dtd">
<score-partwise version="4.0">
<work><work-title>Air &amp; Variation</work-title></work>
<part-list><score-part id="P1"><part-name>Carillon</part-name></score-part></part-list>
<part id="P1">
<measure number="1">
  <attributes><divisions>1</divisions></attributes>
  <direction><direction-type><words>Tempo</words></direction-type><sound tempo="100"/></direction>
  <note><pitch><step>G</step><octave>4</octave></pitch><duration>2</duration></note>
</measure>
<measure number="2">
  <barline location="left"><repeat direction="forward"/></barline>
  <note><pitch><step>C</step><octave>5</octave></pitch><duration>2</duration></note>
</measure>
<measure number="3">
  <barline location="left"><ending number="1, 2" type="start"/></barline>
  <direction><direction-type><words>Tempo</words></direction-type><sound tempo="90"/></direction>
  <direction><direction-type><dynamics><p/></dynamics></direction-type></direction>
  <note><pitch><step>D</step><octave>5</octave></pitch><duration>2</duration></note>
  <barline location="right"><ending number="1, 2" type="stop"/><repeat direction="backward"/></barline>
</measure>
<measure number="4">
  <barline location="left"><ending number="3" type="start"/></barline>
  <note><pitch><step>E</step><octave>5</octave></pitch><duration>2</duration></note>
  <barline location="right"><ending number="3" type="discontinue"/></barline>
</measure>
<measure number="5">
  <note><pitch><step>F</step><octave>5</octave></pitch><duration>2</duration></note>
  <barline location="right"><repeat direction="backward" times="3"/></barline>
</measure>
<measure number="6">
  <note><pitch><step>C</step><octave>5</octave></pitch><duration>2</duration></note>
</measure>
</part>
</score-partwise>
