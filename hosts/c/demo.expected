Width 60 took 24 measurements.
+----------------------------------------------------------+
| Choose a name and a format for the exported drawing.     |
|         +----------------------------------------------+ |
| Name:   | harbor at dusk                               | |
|         +----------------------------------------------+ |
|         +----------------------------------------------+ |
| Folder: | sketches                                     | |
|         +----------------------------------------------+ |
| +-----------+ +------------+ +-----------+ +-----------+ |
| | PNG       | | JPEG       | | SVG       | | PDF       | |
| +-----------+ +------------+ +-----------+ +-----------+ |
|                                      +--------+ +------+ |
| Ready.                               | Cancel | | Save | |
|                                      +--------+ +------+ |
+----------------------------------------------------------+
Width 20 took 8 measurements, and overflows by 10.
+----------------------------+
| Choose a name and a format |
| for the exported drawing.  |
|         +----------------+ |
| Name:   | harbor at dusk | |
|         +----------------+ |
|         +----------------+ |
| Folder: | sketches       | |
|         +----------------+ |
| +------+ +------+ +------+ |
| | PNG  | | JPEG | | SVG  | |
| +------+ +------+ +------+ |
| +------------------------+ |
| | PDF                    | |
| +------------------------+ |
|        +--------+ +------+ |
| Ready. | Cancel | | Save | |
|        +--------+ +------+ |
+----------------------------+
Width 36 took 7 measurements.
+----------------------------------+
| Choose a name and a format for   |
| the exported drawing.            |
|         +----------------------+ |
| Name:   | harbor at dusk       | |
|         +----------------------+ |
|         +----------------------+ |
| Folder: | sketches             | |
|         +----------------------+ |
| +-----+ +------+ +-----+ +-----+ |
| | PNG | | JPEG | | SVG | | PDF | |
| +-----+ +------+ +-----+ +-----+ |
|              +--------+ +------+ |
| Ready.       | Cancel | | Save | |
|              +--------+ +------+ |
+----------------------------------+
The status changes.
Width 36 took 2 measurements.
+----------------------------------+
| Choose a name and a format for   |
| the exported drawing.            |
|         +----------------------+ |
| Name:   | harbor at dusk       | |
|         +----------------------+ |
|         +----------------------+ |
| Folder: | sketches             | |
|         +----------------------+ |
| +-----+ +------+ +-----+ +-----+ |
| | PNG | | JPEG | | SVG | | PDF | |
| +-----+ +------+ +-----+ +-----+ |
|              +--------+ +------+ |
| That name is | Cancel | | Save | |
| in use.      +--------+ +------+ |
+----------------------------------+
