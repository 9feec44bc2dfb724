R = red
---
RR
---
RR
---
RR
---
RR
