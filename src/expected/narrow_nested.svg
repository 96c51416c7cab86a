<svg class="structogram-page" xmlns="http://www.w3.org/2000/svg" width="595.28pt" height="841.89pt" viewBox="0 0 595.28 841.89">
<rect width="595.28" height="841.89" fill="#fff"/>
<g shape-rendering="crispEdges">
<rect x="42" y="84" width="504" height="42" fill="#fff6d9"/>
<rect x="42" y="126" width="462" height="42" fill="#fff6d9"/>
</g>
<g fill="none" stroke="#000" stroke-width="0.75" stroke-linecap="round">
<path d="M42 63L42 84M546 63L546 84M42 63L546 63M42 84L42 126M546 84L546 126M42 84L546 84M42 84L504 126M546 84L504 126M42 126L42 168M504 126L504 168M42 126L504 126M42 126L462 168M504 126L462 168M42 168L42 189M462 168L462 189M42 168L462 168M462 168L462 189M504 168L504 189M462 168L504 168M504 126L504 189M546 126L546 189M504 126L546 126M42 189L546 189"/>
<path d="" stroke-dasharray="3 4"/>
</g>
<g fill="none" stroke="#777" stroke-width="0.6">
<circle cx="483" cy="178.5" r="4.2"/><path d="M477.96 184.17L488.04 172.83"/>
<circle cx="525" cy="157.5" r="4.2"/><path d="M519.96 163.17L530.04 151.83"/>
</g>
<g font-family="'DejaVu Sans Mono', Menlo, 'Liberation Mono', 'Courier New', monospace">
<text x="46.2" y="56.91" font-size="14" font-weight="bold" direction="ltr" textLength="218.4" lengthAdjust="spacingAndGlyphs" xml:space="preserve">algorithm Check a password</text>
<text x="46.2" y="77.91" font-size="14" font-weight="normal" direction="ltr" textLength="109.2" lengthAdjust="spacingAndGlyphs" xml:space="preserve">read password</text>
<text x="297.15" y="98.91" font-size="14" font-weight="normal" direction="ltr" textLength="176.4" lengthAdjust="spacingAndGlyphs" xml:space="preserve">length(password) &gt;= 8</text>
<text x="46.2" y="121.8" font-size="11.9" font-weight="normal" direction="ltr" textLength="21.42" lengthAdjust="spacingAndGlyphs" xml:space="preserve">yes</text>
<text x="527.52" y="121.8" font-size="11.9" font-weight="normal" direction="ltr" textLength="14.28" lengthAdjust="spacingAndGlyphs" xml:space="preserve">no</text>
<text x="271.22" y="140.91" font-size="14" font-weight="normal" direction="ltr" textLength="168" lengthAdjust="spacingAndGlyphs" xml:space="preserve">password has a digit</text>
<text x="46.2" y="163.8" font-size="11.9" font-weight="normal" direction="ltr" textLength="21.42" lengthAdjust="spacingAndGlyphs" xml:space="preserve">yes</text>
<text x="485.52" y="163.8" font-size="11.9" font-weight="normal" direction="ltr" textLength="14.28" lengthAdjust="spacingAndGlyphs" xml:space="preserve">no</text>
<text x="46.2" y="182.91" font-size="14" font-weight="normal" direction="ltr" textLength="386.4" lengthAdjust="spacingAndGlyphs" xml:space="preserve">print &quot;That is a good password, so we keep it&quot;</text>
</g>
</svg>
