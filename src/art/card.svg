<g id="corner" fill="none" stroke="#f6ecd2" stroke-width="2" stroke-linecap="round">
<path d="M40 150C40 118 66 116 66 94C66 80 48 78 47 90C46 98 56 100 57 94"/>
<path d="M150 40C118 40 116 66 94 66C80 66 78 48 90 47C98 46 100 56 94 57"/>
<path d="M40 150C40 168 54 172 56 162C57 156 50 154 49 159M150 40C168 40 172 54 162 56C156 57 154 50 159 49" stroke-width="1.4"/>
<g fill="#f6ecd2" stroke="none">
<path d="M62 62C82 66 96 80 102 102C80 96 66 82 62 62zM58 58C44 58 38 50 38 38C50 38 58 44 58 58z"/>
<path d="M48 132C56 120 68 116 78 118C72 130 60 134 48 132zM132 48C120 56 116 68 118 78C130 72 134 60 132 48z"/>
<circle cx="109" cy="109" r="3"/><circle cx="40" cy="186" r="2.4"/><circle cx="186" cy="40" r="2.4"/>
</g>
</g>
<g id="card-half">
<use href="#corner"/><use href="#corner" transform="matrix(-1 0 0 1 480 0)"/>
<g fill="none" stroke="#f6ecd2" stroke-linecap="round">
<path d="M40 200V340M440 200V340" stroke-dasharray="0 10" stroke-width="2.4"/>
<path d="M240 78V40M237 78Q234 56 223 44M243 78Q246 56 257 44M234 80Q224 62 209 56M246 80Q256 62 271 56M232 84Q218 74 202 73M248 84Q262 74 278 73" stroke-width="1.5"/>
</g>
<circle cx="240" cy="87" r="7" fill="#f6ecd2"/>
</g>
<g id="card">
<rect width="480" height="680" fill="#241a10"/>
<g fill="none" stroke="#f6ecd2">
<path d="M38 18H442A20 20 0 0 0 462 38V642A20 20 0 0 0 442 662H38A20 20 0 0 0 18 642V38A20 20 0 0 0 38 18z" stroke-width="3.5"/>
<path d="M44 26H436A28 28 0 0 0 454 44V636A28 28 0 0 0 436 654H44A28 28 0 0 0 26 636V44A28 28 0 0 0 44 26z"/>
</g>
<use href="#card-half"/><use href="#card-half" transform="matrix(1 0 0 -1 0 680)"/>
</g>
<g id="flourish" fill="#f6ecd2">
<path d="M5-15L-8 3H-1L-5 15L8-4H1z"/>
<path d="M16 0C40-16 56 12 84 2C96-3 92-13 85-10C81-8 83-3 87-5M-16 0C-40-16-56 12-84 2C-96-3-92-13-85-10C-81-8-83-3-87-5" fill="none" stroke="#f6ecd2" stroke-width="1.5" stroke-linecap="round"/>
</g>
