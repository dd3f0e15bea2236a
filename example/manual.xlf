<?xml version="1.0" encoding="UTF-8"?>
<xliff version="1.2" xmlns="urn:oasis:names:tc:xliff:document:1.2">
  <file original="manual" datatype="html" source-language="en" target-language="de">
    <body>
      <trans-unit id="1">
        <source>Tighten the <g id="1">X200</g> bolts to 2.5 Nm.</source>
        <target>Die <g id="1">X200</g>-Bolzen auf 2,5 Nm drehen.</target>
      </trans-unit>
      <trans-unit id="2">
        <source>Open</source>
        <target>Offen</target>
      </trans-unit>
      <trans-unit id="3">
        <source>Tighten the <g id="2">AB-7</g> bolts to 12.75 Nm.</source>
        <target>Die <g id="2">AB-7</g>-Bolzen auf 12,75 Nm drehen.</target>
      </trans-unit>
      <trans-unit id="4">
        <source>Open</source>
        <target>Offen</target>
      </trans-unit>
      <trans-unit id="5">
        <source>Tighten the M8 bolts to 4 Nm.</source>
        <target>Die M8-Bolzen auf 4 Nm drehen.</target>
      </trans-unit>
      <trans-unit id="6" translate="no">
        <source>Tighten the M6 bolts to 3 Nm.</source>
        <target>Die M6-Bolzen auf 3 Nm drehen.</target>
      </trans-unit>
      <trans-unit id="7">
        <source>Tighten the M5 bolts to 2 Nm.</source>
        <target state="signed-off">M5 mit 2 Nm festziehen.</target>
      </trans-unit>
      <trans-unit id="8">
        <source>Status</source>
        <target>Status</target>
      </trans-unit>
      <trans-unit id="9">
        <source>Open</source>
        <target>Offen</target>
      </trans-unit>
    </body>
  </file>
</xliff>
