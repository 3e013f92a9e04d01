# rowing

A Stet package that aligns each rowing stroke's force curve with the rower's best one, and shows
where in the drive they differ.
