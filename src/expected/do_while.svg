<svg class="structogram-page" xmlns="http://www.w3.org/2000/svg" width="612pt" height="792pt" viewBox="0 0 612 792">
<rect width="612" height="792" fill="#fff"/>
<g shape-rendering="crispEdges">
<rect x="42" y="96" width="14.4" height="18" fill="#e3effb"/>
<rect x="42" y="114" width="525.6" height="18" fill="#e3effb"/>
</g>
<g fill="none" stroke="#000" stroke-width="0.75" stroke-linecap="round">
<path d="M42 60L42 78M567.6 60L567.6 78M42 60L567.6 60M42 78L567.6 78M42 96L42 114M56.4 96L56.4 114M42 96L56.4 96M56.4 96L56.4 114M567.6 96L567.6 114M56.4 96L567.6 96M42 114L42 132M567.6 114L567.6 132M56.4 114L567.6 114M42 132L42 150M567.6 132L567.6 150M42 132L567.6 132M42 150L567.6 150"/>
<path d="" stroke-dasharray="3 4"/>
</g>
<g fill="none" stroke="#777" stroke-width="0.6">
</g>
<g font-family="'DejaVu Sans Mono', Menlo, 'Liberation Mono', 'Courier New', monospace">
<text x="45.6" y="54.78" font-size="12" font-weight="bold" direction="ltr" textLength="108" lengthAdjust="spacingAndGlyphs" xml:space="preserve">procedure greet</text>
<text x="45.6" y="72.78" font-size="12" font-weight="normal" direction="ltr" textLength="64.8" lengthAdjust="spacingAndGlyphs" xml:space="preserve">say hello</text>
<text x="60" y="108.78" font-size="12" font-weight="normal" direction="ltr" textLength="129.6" lengthAdjust="spacingAndGlyphs" xml:space="preserve">read key: a letter</text>
<text x="45.6" y="126.78" font-size="12" font-weight="normal" direction="ltr" textLength="108" lengthAdjust="spacingAndGlyphs" xml:space="preserve">while key is: q</text>
<text x="45.6" y="144.78" font-size="12" font-weight="normal" direction="ltr" textLength="28.8" lengthAdjust="spacingAndGlyphs" xml:space="preserve">stop</text>
</g>
</svg>
