ύo.ηuK–σ¤^Νrϋίο^²·$§σβc¨n?³_6§