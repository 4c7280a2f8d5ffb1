# Missing Parts Call Log

A furniture factory's log of missing-part requests, which traces them back to packing dates.

It's a web page written in Stet, with no server. Stet's pages are experimental.
