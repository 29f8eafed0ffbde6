p { margin: 0; }
header { display: flex; align-items: start; justify-content: space-between; gap: 0.5rem; }

.log { margin: 0.75rem 0 0; padding: 0; list-style: none; }
li { margin: 0 0 0.7rem; padding-inline-start: 0.65rem; border-inline-start: 4px solid; }
.about { display: flex; align-items: center; gap: 0.5rem; }
.about button { margin-inline-start: auto; font-size: 0.86rem; }
.sentence { font-size: 0.93rem; line-height: 1.4; overflow-wrap: anywhere; }
