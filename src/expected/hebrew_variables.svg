<svg class="structogram-page" xmlns="http://www.w3.org/2000/svg" width="595.28pt" height="841.89pt" viewBox="0 0 595.28 841.89">
<rect width="595.28" height="841.89" fill="#fff"/>
<g shape-rendering="crispEdges">
<rect x="42" y="42" width="510" height="30" fill="#fff6d9"/>
<rect x="42" y="102" width="510" height="30" fill="#fff6d9"/>
<rect x="42" y="147" width="510" height="30" fill="#fff6d9"/>
<rect x="42" y="177" width="252" height="15" fill="#fff6d9"/>
<rect x="294" y="177" width="258" height="15" fill="#fff6d9"/>
</g>
<g fill="none" stroke="#000" stroke-width="0.75" stroke-linecap="round">
<path d="M42 42L42 72M552 42L552 72M42 42L552 42M42 42L282 72M552 42L282 72M42 72L42 87M282 72L282 87M42 72L282 72M42 87L42 102M282 87L282 102M42 87L282 87M282 72L282 102M552 72L552 102M282 72L552 72M42 102L42 132M552 102L552 132M42 102L552 102M42 102L294 132M552 102L294 132M42 132L42 147M294 132L294 147M42 132L294 132M294 132L294 147M552 132L552 147M294 132L552 132M42 147L42 177M552 147L552 177M42 147L552 147M42 147L294 177M552 147L294 177M42 177L42 192M294 177L294 192M42 192L42 207M294 192L294 207M42 192L294 192M294 177L294 192M552 177L552 192M294 192L294 207M552 192L552 207M294 192L552 192M42 207L552 207"/>
<path d="" stroke-dasharray="3 4"/>
</g>
<g fill="none" stroke="#777" stroke-width="0.6">
<circle cx="423" cy="139.5" r="3"/><path d="M419.4 143.55L426.6 135.45"/>
<circle cx="423" cy="199.5" r="3"/><path d="M419.4 203.55L426.6 195.45"/>
</g>
<g font-family="'DejaVu Sans Mono', Menlo, 'Liberation Mono', 'Courier New', monospace">
<text x="320.47" y="52.65" font-size="10" font-weight="normal" direction="rtl" textLength="60" lengthAdjust="spacingAndGlyphs" xml:space="preserve">a גדול מ-b</text>
<text x="55.2" y="69" font-size="8.5" font-weight="normal" direction="rtl" textLength="10.2" lengthAdjust="spacingAndGlyphs" xml:space="preserve">כן</text>
<text x="549" y="69" font-size="8.5" font-weight="normal" direction="rtl" textLength="10.2" lengthAdjust="spacingAndGlyphs" xml:space="preserve">לא</text>
<text x="279" y="82.65" font-size="10" font-weight="normal" direction="rtl" textLength="66" lengthAdjust="spacingAndGlyphs" xml:space="preserve">a מקבל את b</text>
<text x="45" y="97.65" font-size="10" font-weight="normal" direction="ltr" textLength="72" lengthAdjust="spacingAndGlyphs" xml:space="preserve">print &quot;שלום&quot;</text>
<text x="549" y="82.65" font-size="10" font-weight="normal" direction="rtl" textLength="264" lengthAdjust="spacingAndGlyphs" xml:space="preserve">a מקבל את הסכום של כל המספרים ברשימה הראשונה</text>
<text x="549" y="97.65" font-size="10" font-weight="normal" direction="rtl" textLength="234" lengthAdjust="spacingAndGlyphs" xml:space="preserve">ושל כל המספרים ברשימה השנייה ועוד total</text>
<text x="280.69" y="112.65" font-size="10" font-weight="normal" direction="ltr" textLength="30" lengthAdjust="spacingAndGlyphs" xml:space="preserve">x &gt; 0</text>
<text x="55.2" y="129" font-size="8.5" font-weight="normal" direction="rtl" textLength="10.2" lengthAdjust="spacingAndGlyphs" xml:space="preserve">כן</text>
<text x="549" y="129" font-size="8.5" font-weight="normal" direction="rtl" textLength="10.2" lengthAdjust="spacingAndGlyphs" xml:space="preserve">לא</text>
<text x="45" y="142.65" font-size="10" font-weight="normal" direction="ltr" textLength="72" lengthAdjust="spacingAndGlyphs" xml:space="preserve">name = &quot;דני&quot;</text>
<text x="319.69" y="157.65" font-size="10" font-weight="normal" direction="rtl" textLength="48" lengthAdjust="spacingAndGlyphs" xml:space="preserve">a חלקי b</text>
<text x="291" y="187.65" font-size="10" font-weight="normal" direction="rtl" textLength="36" lengthAdjust="spacingAndGlyphs" xml:space="preserve">a או b</text>
<text x="45" y="202.65" font-size="10" font-weight="normal" direction="ltr" textLength="54" lengthAdjust="spacingAndGlyphs" xml:space="preserve">x = x + 1</text>
<text x="549" y="187.65" font-size="10" font-weight="normal" direction="rtl" textLength="18" lengthAdjust="spacingAndGlyphs" xml:space="preserve">אחר</text>
</g>
</svg>
