<?xml version="1.0" encoding="UTF-8"?>
<!DOCTYPE score-partwise PUBLIC "-//Recordare//DTD MusicXML 4.0 Partwise//EN" "partwise.dtd">
<score-partwise version="4.0">
<work><work-title>Air &amp; Variation</work-title></work>
<part-list><score-part id="P1"><part-name>Carillon</part-name></score-part></part-list>
<part id="P1">
<measure number="0">
  <attributes><divisions>6</divisions><time><beats>3</beats><beat-type>4</beat-type></time><staves>2</staves></attributes>
  <direction><direction-type><words>Tempo</words></direction-type><sound tempo="95.99996"/></direction>
  <note><pitch><step>G</step><octave>4</octave></pitch><duration>6</duration><voice>1</voice><staff>1</staff></note>
  <backup><duration>6</duration></backup>
  <note><rest/><duration>6</duration><voice>5</voice><staff>2</staff></note>
</measure>
<measure number="1">
  <note><pitch><step>C</step><octave>5</octave></pitch><duration>2</duration><voice>1</voice><staff>1</staff></note>
  <note><pitch><step>D</step><octave>5</octave></pitch><duration>2</duration><voice>1</voice><staff>1</staff></note>
  <note><pitch><step>E</step><octave>5</octave></pitch><duration>2</duration><voice>1</voice><staff>1</staff></note>
  <note><pitch><step>F</step><octave>5</octave></pitch><duration>9</duration><voice>1</voice><staff>1</staff></note>
  <note><pitch><step>E</step><octave>5</octave></pitch><duration>3</duration><voice>1</voice><staff>1</staff></note>
  <backup><duration>18</duration></backup>
  <forward><duration>6</duration></forward>
  <note><pitch><step>G</step><alter>-1</alter><octave>4</octave></pitch><duration>6</duration><voice>2</voice><staff>1</staff></note>
  <note><pitch><step>A</step><alter>1</alter><octave>4</octave></pitch><duration>6</duration><voice>2</voice><staff>1</staff></note>
  <backup><duration>18</duration></backup>
  <note><pitch><step>C</step><octave>3</octave></pitch><duration>12</duration><voice>5</voice><staff>2</staff></note>
  <note><pitch><step>F</step><alter>2</alter><octave>3</octave></pitch><duration>6</duration><voice>5</voice><staff>2</staff></note>
</measure>
<measure number="2">
  <attributes><divisions>2</divisions></attributes>
  <sound tempo="72.5"/>
  <note><pitch><step>B</step><alter>1</alter><octave>4</octave></pitch><duration>3</duration><voice>1</voice><staff>1</staff></note>
  <backup><duration>3</duration></backup>
  <note><pitch><step>C</step><octave>3</octave></pitch><duration>4</duration><voice>5</voice><staff>2</staff></note>
</measure>
</part>
</score-partwise>
