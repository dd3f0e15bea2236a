<?xml version="1.0" encoding="UTF-8"?>
<xliff version="1.2" xmlns="urn:oasis:names:tc:xliff:document:1.2">
  <file original="manual" datatype="html" source-language="en" target-language="de">
    <body>
      <trans-unit id="1">
        <source>Tighten the <g id="1">X200</g> bolts to 2.5 Nm.</source>
        <target state="signed-off">Die <g id="1">X200</g>-Schrauben mit 2,5 Nm anziehen.</target>
      </trans-unit>
      <trans-unit id="2">
        <source>Open</source>
        <target state="signed-off">Öffnen</target>
      </trans-unit>
    </body>
  </file>
</xliff>
