<?xml version="1.0" encoding="UTF-8"?>
<!DOCTYPE score-partwise PUBLIC "-//Recordare//DTD MusicXML 4.0 Partwise//EN" "partwise.dtd">
<score-partwise version="4.0">
<work><work-title>Air &amp; Variation</work-title></work>
<part-list><score-part id="P1"><part-name>Carillon</part-name></score-part></part-list>
<part id="P1">
<measure number="1">
  <attributes><divisions>1</divisions></attributes>
  <direction><direction-type><words>Tempo</words></direction-type><sound tempo="80"/></direction>
  <note><pitch><step>C</step><octave>5</octave></pitch><duration>1</duration><voice>1</voice><staff>1</staff></note>
  <direction><direction-type><dynamics><f/></dynamics></direction-type><staff>1</staff></direction>
  <note><pitch><step>D</step><octave>5</octave></pitch><duration>1</duration><voice>1</voice><staff>1</staff></note>
  <note><pitch><step>E</step><octave>5</octave></pitch><duration>1</duration><voice>1</voice><staff>1</staff></note>
  <direction><direction-type><dynamics><fff/></dynamics></direction-type><staff>1</staff></direction>
  <note><pitch><step>F</step><octave>5</octave></pitch><duration>1</duration><voice>1</voice><staff>1</staff></note>
  <backup><duration>4</duration></backup>
  <note><pitch><step>C</step><octave>3</octave></pitch><duration>1</duration><voice>5</voice><staff>2</staff></note>
  <direction><direction-type><dynamics><ppp/></dynamics></direction-type><staff>2</staff></direction>
  <note><pitch><step>G</step><octave>3</octave></pitch><duration>1</duration><voice>5</voice><staff>2</staff></note>
  <note><pitch><step>F</step><octave>3</octave></pitch><duration>1</duration><voice>5</voice><staff>2</staff></note>
  <note><pitch><step>G</step><octave>3</octave></pitch><duration>1</duration><voice>5</voice><staff>2</staff></note>
</measure>
<measure number="2">
  <direction><direction-type><dynamics><sfz/></dynamics></direction-type><staff>1</staff></direction>
  <note><grace/><pitch><step>F</step><octave>5</octave></pitch><voice>1</voice><staff>1</staff></note>
  <note><pitch><step>E</step><octave>5</octave></pitch><duration>1</duration><voice>1</voice><staff>1</staff></note>
  <direction><direction-type><dynamics><mp/></dynamics></direction-type></direction>
  <note><pitch><step>C</step><octave>5</octave></pitch><duration>1</duration><voice>1</voice><staff>1</staff><notations><ornaments><trill-mark/></ornaments></notations></note>
  <backup><duration>2</duration></backup>
  <note><pitch><step>G</step><octave>3</octave></pitch><duration>1</duration><voice>5</voice><staff>2</staff></note>
  <note><pitch><step>C</step><octave>3</octave></pitch><duration>1</duration><voice>5</voice><staff>2</staff></note>
</measure>
</part>
</score-partwise>
