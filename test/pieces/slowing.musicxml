<?xml version="1.0" encoding="UTF-8"?>
<!DOCTYPE score-partwise PUBLIC "-//Recordare//DTD MusicXML 4.0 Partwise//EN" "partwise.dtd">
<score-partwise version="4.0">
<work><work-title>Air &amp; Variation</work-title></work>
<part-list><score-part id="P1"><part-name>Carillon</part-name></score-part></part-list>
<part id="P1">
<measure number="1">
  <attributes><divisions>1</divisions></attributes>
  <direction><direction-type><words>Tempo</words></direction-type><sound tempo="60"/></direction>
  <note><pitch><step>C</step><octave>5</octave></pitch><duration>2</duration><voice>1</voice></note>
  <direction><direction-type><words>Tempo</words></direction-type><sound tempo="50"/></direction>
  <note><pitch><step>D</step><octave>5</octave></pitch><duration>2</duration><voice>1</voice></note>
</measure>
</part>
</score-partwise>
